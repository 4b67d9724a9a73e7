{
  "restaurants": [
    {"name": "Thai", "minimum": 20, "delivery_fee": 5, "delay_ms": 200, "behavior": "reliable", "menu": [
      {"dish": "Curry", "price": 12, "stock": 1},
      {"dish": "Noodles", "price": 10},
      {"dish": "Rolls", "price": 6, "stock": 0}
    ]},
    {"name": "Deli", "minimum": 14, "delivery_fee": 1, "menu": [
      {"dish": "Wrap", "price": 8},
      {"dish": "Feast", "price": 30}
    ]},
    {"name": "Stall", "minimum": 0, "delivery_fee": 0, "delay_ms": 100, "behavior": "closed", "menu": [
      {"dish": "Taco", "price": 5}
    ]}
  ],
  "people": [
    {"name": "Ann", "limit": 13.66, "choices": [["Thai", "Curry"], ["Deli", "Wrap"]]},
    {"name": "Bo", "limit": 15, "choices": [["Thai", "Curry"], ["Thai", "Noodles"]]},
    {"name": "Cy", "limit": 15, "choices": [["Thai", "Noodles"], ["Deli", "Wrap"]]},
    {"name": "Di", "limit": 11, "choices": [
      ["Deli", "Feast"], ["Thai", "Rolls"], ["Stall", "Taco"], ["Thai", "Noodles"], ["Deli", "Wrap"]
    ]},
    {"name": "Ed", "limit": 20, "choices": []}
  ]
}
