{
  "required": [
    {"name": "app", "max_age": "1m", "grace": "3s"},
    {"name": "dns1", "max_age": "5m"},
    {"name": "dns2", "max_age": "5m"},
    {"name": "dns3", "max_age": "5m"}
  ],
  "rule": "all(app, 2 of (dns1, dns2, dns3))",
  "optional": [
    {"name": "cache", "max_age": "5m", "penalty": 30}
  ],
  "hold": "5s",
  "ramp": "20s"
}
