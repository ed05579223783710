{
  "grants": [
    {
      "study": "ash gaps",
      "years": {
        "first": 2027,
        "last": 2029
      },
      "protected_until": 2031,
      "sets": [
        {
          "soil": "loam",
          "trees": "ash",
          "drainage": "dry",
          "treated": [
            {
              "plot": "S1",
              "treatment": "thin"
            }
          ],
          "controls": [
            "S2"
          ]
        }
      ],
      "undisturbed_plots_treated": 0,
      "is_least_disturbing": true,
      "waits_on": [
        "fire"
      ]
    }
  ],
  "refusals": [
    {
      "study": "fire",
      "reason": "undecided",
      "blocked_by": [],
      "lists_every_blocker": false,
      "would_fit_without": [],
      "each_must_give_way": true,
      "would_fit_dropping": [],
      "lists_every_condition": true,
      "waits_on": []
    },
    {
      "study": "ash seedlings",
      "reason": "blocked",
      "blocked_by": [
        {
          "study": "ash gaps",
          "plots": [
            "S1",
            "S2"
          ]
        }
      ],
      "lists_every_blocker": true,
      "would_fit_without": [
        "ash gaps"
      ],
      "each_must_give_way": true,
      "would_fit_dropping": [],
      "lists_every_condition": true,
      "waits_on": [
        "fire"
      ]
    },
    {
      "study": "wide ash",
      "reason": "no_suitable_ground",
      "blocked_by": [],
      "lists_every_blocker": true,
      "would_fit_without": [],
      "each_must_give_way": true,
      "would_fit_dropping": [],
      "lists_every_condition": true,
      "waits_on": []
    }
  ],
  "existing_clashes": [],
  "spoiled_controls": [],
  "unknown_ground": []
}
