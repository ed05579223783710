{
  "grants": [
    {
      "study": "all four",
      "years": {
        "first": 2027,
        "last": 2029
      },
      "protected_until": 2031,
      "sets": [
        {
          "soil": "loam",
          "trees": "oak",
          "drainage": "dry",
          "treated": [
            {
              "plot": "P2",
              "treatment": "fertilize"
            }
          ],
          "controls": [
            "P1"
          ]
        }
      ],
      "undisturbed_plots_treated": 1,
      "is_least_disturbing": true,
      "waits_on": []
    }
  ],
  "refusals": [
    {
      "study": "old pines",
      "reason": "no_suitable_ground",
      "blocked_by": [],
      "lists_every_blocker": true,
      "would_fit_without": [],
      "each_must_give_way": true,
      "would_fit_dropping": [
        "undisturbed"
      ],
      "lists_every_condition": true,
      "waits_on": []
    },
    {
      "study": "plain",
      "reason": "blocked",
      "blocked_by": [
        {
          "study": "all four",
          "plots": [
            "P1",
            "P2"
          ]
        }
      ],
      "lists_every_blocker": true,
      "would_fit_without": [
        "all four"
      ],
      "each_must_give_way": true,
      "would_fit_dropping": [],
      "lists_every_condition": true,
      "waits_on": []
    }
  ],
  "existing_clashes": [],
  "spoiled_controls": [],
  "unknown_ground": []
}
