{
  "now": "2027-01-11T09:07:00Z",
  "send_every": "15m",
  "regions": [{"name": "UK", "hours": [{"from": "09:00", "until": "20:00"}]}],
  "caps": [{"name": "daily", "limit": 1, "per": "24h"}],
  "customers": [
    {
      "id": "ann",
      "places": [{"region": "UK", "zone": "UTC"}],
      "messages": [{"id": "bill", "channel": "text", "priority": 3, "expires": "2027-01-21T00:00:00Z"}]
    }
  ]
}
