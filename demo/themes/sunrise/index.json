{
  "parents": ["classic"],
  "icons": {
    "folder": [{"file": "folder.svg", "size": 16, "max_size": 256}]
  },
  "aliases": {"document-open": "folder", "go-back": "go-previous"}
}
