[
  {"name": "po_number", "type": "text", "width": 12, "kinds": ["invoice", "order"]},
  {"name": "paid_on", "type": "date", "statuses": ["paid"]},
  {"name": "shipped_on", "type": "date", "statuses": ["shipped"]},
  {"name": "discount", "type": "number", "width": 6, "kinds": ["invoice"]},
  {"name": "hours", "type": "number", "width": 5, "kinds": ["ticket"]},
  {"name": "escalated", "type": "flag", "kinds": ["ticket"]},
  {"name": "void_reason", "type": "text", "width": 60, "statuses": ["void"]},
  {"name": "resolution", "type": "text", "width": 60, "statuses": ["closed"]},
  {"name": "approver", "type": "text", "width": 20, "kinds": ["invoice"]}
]
