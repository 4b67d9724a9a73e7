{
  "restaurants": [
    {
      "name": "Thai Garden", "minimum": 50.00, "delivery_fee": 9.50, "delay_ms": 300,
      "menu": [
        {"dish": "Pad thai", "price": 12.50, "stock": 3},
        {"dish": "Green curry", "price": 13.25},
        {"dish": "Fried rice", "price": 10.75}
      ]
    },
    {
      "name": "Pizza Forno", "minimum": 40.00, "delivery_fee": 5.00, "delay_ms": 200, "behavior": "flaky",
      "menu": [
        {"dish": "Margherita", "price": 11.00},
        {"dish": "Calzone", "price": 12.75, "stock": 4},
        {"dish": "Lasagna", "price": 14.50}
      ]
    },
    {
      "name": "Green Bowl", "minimum": 45.00, "delivery_fee": 4.00, "delay_ms": 450,
      "menu": [
        {"dish": "Cobb salad", "price": 12.00, "stock": 0},
        {"dish": "Falafel bowl", "price": 11.50}
      ]
    },
    {
      "name": "El Sol", "minimum": 30.00, "delivery_fee": 6.99, "delay_ms": 150, "takes_additions": true,
      "menu": [
        {"dish": "Burrito", "price": 10.50},
        {"dish": "Tacos", "price": 9.25},
        {"dish": "Quesadilla", "price": 8.75, "stock": 2}
      ]
    },
    {
      "name": "Sushi Go", "minimum": 45.00, "delivery_fee": 8.00, "delay_ms": 250, "behavior": "backs_out",
      "menu": [
        {"dish": "Bento", "price": 16.00},
        {"dish": "Poke", "price": 14.75}
      ]
    }
  ],
  "people": [
    {"name": "Ann", "limit": 16.00, "choices": [["Thai Garden", "Pad thai"], ["El Sol", "Burrito"]]},
    {"name": "Bo", "limit": 15.00, "choices": [["Thai Garden", "Pad thai"], ["Pizza Forno", "Margherita"]]},
    {"name": "Carla", "limit": 18.00, "choices": [["Thai Garden", "Pad thai"], ["Pizza Forno", "Lasagna"], ["El Sol", "Tacos"]]},
    {"name": "Dev", "limit": 15.00, "choices": [["Thai Garden", "Pad thai"], ["Pizza Forno", "Calzone"], ["El Sol", "Burrito"]]},
    {"name": "Elif", "limit": 14.00, "choices": [["Thai Garden", "Pad thai"], ["El Sol", "Tacos"]]},
    {"name": "Femi", "limit": 16.00, "choices": [["Thai Garden", "Pad thai"], ["Pizza Forno", "Margherita"], ["Thai Garden", "Fried rice"]]},
    {"name": "Gus", "limit": 14.25, "choices": [["Thai Garden", "Green curry"], ["El Sol", "Burrito"], ["Pizza Forno", "Margherita"]]},
    {"name": "Hana", "limit": 12.25, "choices": [["Thai Garden", "Fried rice"], ["El Sol", "Quesadilla"], ["El Sol", "Tacos"]]},
    {"name": "Ivan", "limit": 17.00, "choices": [["Thai Garden", "Green curry"], ["Pizza Forno", "Lasagna"]]},
    {"name": "Jo", "limit": 20.00, "choices": [["Thai Garden", "Green curry"], ["Sushi Go", "Bento"]]},
    {"name": "Kai", "limit": 15.00, "choices": [["Green Bowl", "Cobb salad"], ["Pizza Forno", "Calzone"], ["El Sol", "Tacos"]]},
    {"name": "Lena", "limit": 14.00, "choices": [["Green Bowl", "Cobb salad"], ["Pizza Forno", "Margherita"]]},
    {"name": "Milo", "limit": 13.00, "choices": [["Green Bowl", "Falafel bowl"], ["El Sol", "Quesadilla"], ["Pizza Forno", "Margherita"]]},
    {"name": "Nia", "limit": 14.00, "choices": [["Green Bowl", "Falafel bowl"], ["Green Bowl", "Cobb salad"]]},
    {"name": "Omar", "limit": 20.00, "choices": [["Sushi Go", "Bento"], ["El Sol", "Burrito"], ["Thai Garden", "Green curry"]]},
    {"name": "Pia", "limit": 19.00, "choices": [["Sushi Go", "Poke"], ["El Sol", "Tacos"]]},
    {"name": "Quinn", "limit": 22.00, "choices": [["Sushi Go", "Bento"], ["Sushi Go", "Poke"], ["El Sol", "Burrito"]]},
    {"name": "Rosa", "limit": 18.00, "choices": [["Sushi Go", "Poke"], ["Green Bowl", "Falafel bowl"], ["El Sol", "Tacos"]]},
    {"name": "Sam", "limit": 15.00, "choices": [["Pizza Forno", "Calzone"], ["Pizza Forno", "Margherita"]]},
    {"name": "Tess", "limit": 14.00, "choices": [["Pizza Forno", "Calzone"], ["El Sol", "Burrito"]]},
    {"name": "Uma", "limit": 15.00, "choices": [["Pizza Forno", "Calzone"], ["Pizza Forno", "Margherita"], ["Thai Garden", "Fried rice"]]},
    {"name": "Vik", "limit": 16.00, "choices": [["Pizza Forno", "Lasagna"], ["Thai Garden", "Green curry"]]},
    {"name": "Wen", "limit": 13.00, "choices": [["Pizza Forno", "Margherita"], ["Thai Garden", "Fried rice"]]},
    {"name": "Xavi", "limit": 12.00, "choices": [["Pizza Forno", "Lasagna"], ["Pizza Forno", "Margherita"], ["El Sol", "Tacos"]]},
    {"name": "Yara", "limit": 12.00, "choices": [["El Sol", "Burrito"], ["El Sol", "Tacos"]]},
    {"name": "Zed", "limit": 11.00, "choices": [["El Sol", "Tacos"], ["El Sol", "Quesadilla"]]},
    {"name": "Abe", "limit": 12.00, "choices": [["El Sol", "Quesadilla"], ["El Sol", "Burrito"]]},
    {"name": "Bea", "limit": 9.00, "choices": [["El Sol", "Quesadilla"], ["El Sol", "Tacos"], ["Thai Garden", "Fried rice"]]},
    {"name": "Cleo", "limit": 13.00, "choices": [["El Sol", "Burrito"], ["Green Bowl", "Falafel bowl"]]},
    {"name": "Dan", "limit": 15.00, "choices": [["Pizza Forno", "Margherita"], ["Thai Garden", "Pad thai"]]}
  ]
}
