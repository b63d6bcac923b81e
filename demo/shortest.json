{
  "now": "2027-01-11T09:07:00Z",
  "regions": [{"name": "UK", "hours": [{"from": "09:00", "until": "20:00"}]}],
  "customers": [
    {
      "id": "ann",
      "places": [{"region": "UK", "zone": "UTC"}],
      "messages": [{"id": "bill", "channel": "text", "expires": "2027-01-12T00:00:00Z"}]
    },
    {"id": "bob", "places": [{"region": "UK", "zone": "UTC"}]}
  ]
}
