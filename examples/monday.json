{
  "restaurants": [
    {"name": "Deli", "minimum": 14, "delivery_fee": 2.99,
     "menu": [{"dish": "Wrap", "price": 8.50, "stock": 1}, {"dish": "Soup", "price": 6}]},
    {"name": "Thai", "minimum": 20, "delivery_fee": 5, "menu": [{"dish": "Curry", "price": 12}]}
  ],
  "people": [
    {"name": "Ann", "limit": 10, "choices": [["Deli", "Wrap"]]},
    {"name": "Bo", "limit": 12, "choices": [["Deli", "Wrap"], ["Deli", "Soup"]]},
    {"name": "Cy", "limit": 20, "choices": [["Thai", "Curry"], ["Deli", "Soup"]]},
    {"name": "Di", "limit": 11, "choices": [["Thai", "Curry"], ["Deli", "Wrap"]]}
  ]
}
