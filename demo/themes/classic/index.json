{
  "icons": {
    "document-save": [
      {"file": "save.svg", "size": 32, "variant": "light"},
      {"file": "save-dark.svg", "size": 32, "variant": "dark"}
    ]
  },
  "aliases": {"go-previous": "go-back"}
}
