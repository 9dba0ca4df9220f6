{
  "kinds": {
    "invoice": ["open", "paid", "void"],
    "order": ["open", "shipped"],
    "ticket": ["open", "closed"]
  },
  "columns": [
    {"name": "TEXT1", "type": "text", "width": 20},
    {"name": "TEXT2", "type": "text", "width": 60},
    {"name": "NUM1", "type": "number", "width": 12},
    {"name": "DATE1", "type": "date"}
  ]
}
