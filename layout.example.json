{
  "rows": [["acme-pc/1", "acme-pc/2", "globex/1", "acme-mac/1"]],
  "columns": [["globex/2", "globex/1"]],
  "machines": {
    "acme-pc": {"group": "acme"},
    "acme-mac": {"group": "acme", "modifiers": {"ctrl": "meta", "meta": "ctrl"}},
    "globex": {"group": "globex", "resist": 100, "corner": 20}
  }
}
