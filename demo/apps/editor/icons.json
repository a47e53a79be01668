{"icons": [
  {"name": "document-open", "size": 32},
  {"name": "document-save", "size": 32}
]}
