{
  "grants": [
    {
      "study": "gaps",
      "years": {
        "first": 2027,
        "last": 2029
      },
      "protected_until": 2031,
      "sets": [
        {
          "soil": "clay",
          "trees": "oak",
          "drainage": "dry",
          "treated": [
            {
              "plot": "P2",
              "treatment": "thin"
            }
          ],
          "controls": [
            "P1"
          ]
        }
      ],
      "undisturbed_plots_treated": 0,
      "is_least_disturbing": true,
      "waits_on": [
        "fire"
      ]
    }
  ],
  "refusals": [
    {
      "study": "fire",
      "reason": "undecided",
      "blocked_by": [],
      "lists_every_blocker": false,
      "would_fit_without": [],
      "each_must_give_way": true,
      "would_fit_dropping": [],
      "lists_every_condition": true,
      "waits_on": []
    }
  ],
  "existing_clashes": [],
  "spoiled_controls": [
    {
      "study": "old burn",
      "plots": [
        "P1",
        "P3"
      ]
    }
  ],
  "unknown_ground": [
    {
      "study": "gaps",
      "field": "drainage",
      "value": "wet"
    }
  ]
}
