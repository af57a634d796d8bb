{
  "title": "Dragon Mountain",
  "dice": "six_sided",
  "ending": "exact_roll",
  "is_ready": true,
  "steps": [
    "right",
    "right",
    "right",
    "right",
    "right",
    "right",
    "right",
    "right",
    "right",
    "right",
    "up",
    "up",
    "left",
    "left",
    "left",
    "left",
    "left",
    "left",
    "left",
    "left",
    "left",
    "left",
    "up",
    "up",
    "up",
    "up",
    "right",
    "right",
    "right",
    "right",
    "right",
    "right",
    "right",
    "right",
    "right",
    "right",
    "down",
    "down",
    "left",
    "left",
    "left",
    "left",
    "left",
    "left",
    "left"
  ],
  "spaces": [
    {
      "event": "nothing",
      "note": ""
    },
    {
      "event": "nothing",
      "note": ""
    },
    {
      "event": "nothing",
      "note": ""
    },
    {
      "event": "nothing",
      "note": ""
    },
    {
      "event": {
        "jump": 19
      },
      "note": "Ride the eagle"
    },
    {
      "event": "nothing",
      "note": ""
    },
    {
      "event": "nothing",
      "note": ""
    },
    {
      "event": "nothing",
      "note": ""
    },
    {
      "event": "nothing",
      "note": ""
    },
    {
      "event": "roll_again",
      "note": ""
    },
    {
      "event": "nothing",
      "note": ""
    },
    {
      "event": "nothing",
      "note": ""
    },
    {
      "event": "nothing",
      "note": ""
    },
    {
      "event": "nothing",
      "note": ""
    },
    {
      "event": {
        "jump": 7
      },
      "note": ""
    },
    {
      "event": "nothing",
      "note": ""
    },
    {
      "event": "miss_turn",
      "note": "Stuck in the swamp up to your knees"
    },
    {
      "event": "nothing",
      "note": ""
    },
    {
      "event": "nothing",
      "note": ""
    },
    {
      "event": "nothing",
      "note": ""
    },
    {
      "event": "nothing",
      "note": ""
    },
    {
      "event": {
        "jump": 43
      },
      "note": ""
    },
    {
      "event": "nothing",
      "note": ""
    },
    {
      "event": "nothing",
      "note": ""
    },
    {
      "event": "nothing",
      "note": ""
    },
    {
      "event": {
        "forward": 3
      },
      "note": ""
    },
    {
      "event": "nothing",
      "note": ""
    },
    {
      "event": "nothing",
      "note": ""
    },
    {
      "event": "nothing",
      "note": ""
    },
    {
      "event": "nothing",
      "note": ""
    },
    {
      "event": "nothing",
      "note": "Roar like a dragon"
    },
    {
      "event": "nothing",
      "note": ""
    },
    {
      "event": "nothing",
      "note": ""
    },
    {
      "event": {
        "jump": 17
      },
      "note": "Avalanche!"
    },
    {
      "event": "nothing",
      "note": ""
    },
    {
      "event": "nothing",
      "note": ""
    },
    {
      "event": "roll_again",
      "note": ""
    },
    {
      "event": "nothing",
      "note": ""
    },
    {
      "event": "nothing",
      "note": ""
    },
    {
      "event": {
        "back": 4
      },
      "note": ""
    },
    {
      "event": "nothing",
      "note": ""
    },
    {
      "event": {
        "jump": 12
      },
      "note": "The dragon sneezes"
    },
    {
      "event": "nothing",
      "note": ""
    },
    {
      "event": "nothing",
      "note": ""
    },
    {
      "event": "nothing",
      "note": ""
    },
    {
      "event": "nothing",
      "note": ""
    }
  ]
}
