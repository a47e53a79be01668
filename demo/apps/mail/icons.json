{"icons": [
  {"name": "folder-inbox", "size": 32},
  {"name": "document-save", "size": 32},
  {"name": "go-back", "size": 32}
]}
