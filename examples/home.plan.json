{
  "/header/user": {"ready": 40},
  "/feed": {"stream": true},
  "/feed/0": {"ready": 80},
  "/feed/1": {"ready": 240},
  "/feed/2": {"ready": 100},
  "/sidebar/trending": {"ready": 120},
  "/sidebar/ads": {"section": "optional"},
  "/sidebar/ads/banner": {"ready": 400, "error": "timed out"}
}
