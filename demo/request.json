{
  "now": "2027-01-15T13:00:00Z",
  "regions": [
    {
      "name": "US",
      "hours": [
        {"channels": ["text"], "from": "09:00", "until": "20:00"},
        {"channels": ["phone"], "days": ["mon", "tue", "wed", "thu", "fri"], "from": "10:00", "until": "17:00"},
        {"channels": ["email"], "from": "00:00", "until": "24:00"}
      ],
      "holidays": [{"name": "MLK Day", "date": "2027-01-18", "channels": ["text", "phone"]}]
    }
  ],
  "caps": [
    {"name": "one a day", "channels": ["text", "phone"], "limit": 1, "per": "24h"},
    {"name": "three a week", "limit": 3, "per": "7d"}
  ],
  "customers": [
    {
      "id": "ann",
      "places": [{"region": "US", "zone": "America/New_York"}, {"region": "US", "zone": "America/Los_Angeles"}],
      "past": [{"channel": "email", "at": "2027-01-12T15:00:00Z"}],
      "messages": [
        {"id": "bill", "channel": "text", "priority": 2, "expires": "2027-01-20T00:00:00Z", "digest": "money"},
        {"id": "card", "channel": "text", "priority": 1, "expires": "2027-01-20T00:00:00Z", "digest": "money"},
        {"id": "call", "channel": "phone", "priority": 1, "expires": "2027-01-22T00:00:00Z"},
        {"id": "sale", "channel": "text", "expires": "2027-01-16T00:00:00Z"}
      ]
    }
  ]
}
