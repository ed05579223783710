{
  "grants": [
    {
      "study": "future",
      "years": {
        "first": 2040,
        "last": 2042
      },
      "protected_until": 2043,
      "sets": [
        {
          "soil": "loam",
          "trees": "oak",
          "drainage": "dry",
          "treated": [
            {
              "plot": "P1",
              "treatment": "thin"
            }
          ],
          "controls": [
            "P2"
          ]
        }
      ],
      "undisturbed_plots_treated": 0,
      "is_least_disturbing": true,
      "waits_on": []
    },
    {
      "study": "shorter watch",
      "years": {
        "first": 2027,
        "last": 2029
      },
      "protected_until": 2039,
      "sets": [
        {
          "soil": "loam",
          "trees": "oak",
          "drainage": "dry",
          "treated": [
            {
              "plot": "P1",
              "treatment": "thin"
            }
          ],
          "controls": [
            "P2"
          ]
        }
      ],
      "undisturbed_plots_treated": 0,
      "is_least_disturbing": true,
      "waits_on": []
    }
  ],
  "refusals": [
    {
      "study": "long watch",
      "reason": "blocked",
      "blocked_by": [
        {
          "study": "future",
          "plots": [
            "P1",
            "P2"
          ]
        }
      ],
      "lists_every_blocker": true,
      "would_fit_without": [
        "future"
      ],
      "each_must_give_way": true,
      "would_fit_dropping": [],
      "lists_every_condition": true,
      "waits_on": []
    }
  ],
  "existing_clashes": [],
  "spoiled_controls": [],
  "unknown_ground": []
}
