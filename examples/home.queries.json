{
  "queries": {
    "auth": {"takes": 40},
    "posts": {"after": ["auth"], "takes": 200},
    "bids": {"after": ["auth"], "takes": 50, "error": "timed out"},
    "banner": {"after": ["bids"], "takes": 10}
  },
  "/header/user": {"query": "auth"},
  "/feed": {"query": "posts"},
  "/feed/*": {"query": "posts"},
  "/sidebar/trending": {"ready": 120},
  "/sidebar/ads": {"section": "optional"},
  "/sidebar/ads/banner": {"query": "banner"}
}
