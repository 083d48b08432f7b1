{
  "title": "Which office?",
  "concerns": [
    {
      "name": "Rent",
      "unit": "EUR",
      "weight": 50.00,
      "useful": {
        "worst": 5000.000000,
        "best": 3000.000000
      },
      "limit": {
        "at_most": 4800.000000
      }
    },
    {
      "name": "Travel time",
      "unit": "min",
      "weight": 30.00,
      "useful": {
        "worst": 55.000000,
        "best": 15.000000
      },
      "limit": {}
    },
    {
      "name": "Room size",
      "unit": "m²",
      "weight": 20.00,
      "useful": {
        "worst": 80.000000,
        "best": 180.000000
      },
      "limit": {}
    }
  ],
  "options": [
    {
      "name": "Canal House",
      "values": [
        4000.000000,
        25.000000,
        130.000000
      ]
    },
    {
      "name": "Old Mill",
      "values": [
        3400.000000,
        45.000000,
        110.000000
      ]
    },
    {
      "name": "Station Loft",
      "values": [
        4600.000000,
        10.000000,
        140.000000
      ]
    },
    {
      "name": "Glass Tower",
      "values": [
        5200.000000,
        15.000000,
        200.000000
      ]
    }
  ]
}
