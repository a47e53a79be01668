{"icons": [
  {"name": "document-save", "size": 24, "scale": 2, "variant": "dark"}
]}
