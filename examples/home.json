{
  "header": {"logo": "Acme", "user": "Ada"},
  "feed": ["Launch day", "Hiring", "Roadmap"],
  "sidebar": {"trending": ["rockets"], "ads": {"banner": "Buy anvils"}}
}
