{"applications": ["editor", "files", "mail", "viewer"]}
