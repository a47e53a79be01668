{"icons": [
  {"name": "folder", "size": 48},
  {"name": "folder", "size": 48, "variant": "dark"}
]}
