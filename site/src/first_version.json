{
  "diagram": {
    "components": [
      [
        1,
        {
          "name": "App",
          "origin": "product",
          "version": "",
          "holder": "",
          "offers": [],
          "center": {
            "x": 0,
            "y": 0
          },
          "decisions": {
            "refused": [],
            "picks": [],
            "approval": {
              "at": "2027-01-04T12:00:00Z",
              "record": "Problems\n========\n\nNone.\n\nUnknown, but not shipped\n========================\n\nNone.\n\nDuties\n======\n\nGive credit. Name the authors and their license in the documentation.\n  Under Breeze: inkjson is linked into App.\n  Under Breeze: inkjson is copied into App.\n\nNotices for App\n===============\n\nApp\n  License: Our own code\n\ninkjson 1.8\n  © Ada Quill\n  License: Breeze\n  Use this as you like, as long as its authors are named.\n\ninkjson 1.8\n  License: Breeze\n  Use this as you like, as long as its authors are named.\n"
            }
          }
        }
      ],
      [
        2,
        {
          "name": "inkjson",
          "origin": "third_party",
          "version": "1.8",
          "holder": "Ada Quill",
          "offers": [
            "Breeze"
          ],
          "center": {
            "x": -320,
            "y": 80
          },
          "decisions": {
            "refused": [],
            "picks": []
          }
        }
      ],
      [
        3,
        {
          "name": "inkjson",
          "origin": "third_party",
          "version": "1.8",
          "holder": "",
          "offers": [
            "Breeze"
          ],
          "center": {
            "x": -320,
            "y": 160
          },
          "decisions": {
            "refused": [],
            "picks": []
          }
        }
      ],
      [
        4,
        {
          "name": "Tool",
          "origin": "product",
          "version": "",
          "holder": "",
          "offers": [],
          "center": {
            "x": 0,
            "y": 160
          },
          "decisions": {
            "refused": [],
            "picks": [],
            "approval": {
              "at": "2027-01-04T12:00:00Z",
              "record": "Problems\n========\n\nNone.\n\nUnknown, but not shipped\n========================\n\nNone.\n\nDuties\n======\n\nGive credit. Name the authors and their license in the documentation.\n  Under Breeze: inkjson is linked into Tool.\n\nNotices for Tool\n================\n\nTool\n  License: Our own code\n\ninkjson 1.8\n  © Ada Quill\n  License: Breeze\n  Use this as you like, as long as its authors are named.\n"
            }
          }
        }
      ]
    ],
    "wires": [
      {
        "from": 2,
        "to": 1,
        "kind": "linked"
      },
      {
        "from": 3,
        "to": 1,
        "kind": "copied"
      },
      {
        "from": 2,
        "to": 4,
        "kind": "linked"
      }
    ]
  },
  "policy": {
    "duties": [
      [
        1,
        {
          "name": "Give credit",
          "task": "Name the authors and their license in the documentation."
        }
      ],
      [
        2,
        {
          "name": "Mark changes",
          "task": "Say in each changed file what was changed, and when."
        }
      ],
      [
        3,
        {
          "name": "Allow relinking",
          "task": "Let customers swap in their own build of the component."
        }
      ],
      [
        4,
        {
          "name": "Publish source",
          "task": "Offer the whole product's source to everyone who uses it."
        }
      ],
      [
        5,
        {
          "name": "Keep secret",
          "task": "Disclose neither the component nor any code that calls it."
        }
      ],
      [
        6,
        {
          "name": "Show badge",
          "task": "Put the component's badge on the product's About screen."
        }
      ]
    ],
    "licenses": {
      "Breeze": {
        "notice": "Use this as you like, as long as its authors are named.",
        "terms": [
          [
            1,
            {
              "copied": true,
              "linked": true,
              "network": false,
              "build": false
            }
          ]
        ]
      },
      "Hedgerow": {
        "notice": "Changes to this library must be marked, and it must stay replaceable.",
        "terms": [
          [
            1,
            {
              "copied": true,
              "linked": true,
              "network": false,
              "build": false
            }
          ],
          [
            2,
            {
              "copied": true,
              "linked": true,
              "network": false,
              "build": false
            }
          ],
          [
            3,
            {
              "copied": true,
              "linked": true,
              "network": false,
              "build": false
            }
          ],
          [
            4,
            {
              "copied": true,
              "linked": false,
              "network": false,
              "build": false
            }
          ]
        ]
      },
      "Commonwell": {
        "notice": "Any program that includes this work must share its source.",
        "terms": [
          [
            1,
            {
              "copied": true,
              "linked": true,
              "network": false,
              "build": false
            }
          ],
          [
            4,
            {
              "copied": true,
              "linked": true,
              "network": false,
              "build": false
            }
          ]
        ]
      },
      "Longreach": {
        "notice": "Any program that includes or calls this work must share its source.",
        "terms": [
          [
            1,
            {
              "copied": true,
              "linked": true,
              "network": false,
              "build": false
            }
          ],
          [
            4,
            {
              "copied": true,
              "linked": true,
              "network": true,
              "build": false
            }
          ]
        ]
      },
      "Strongbox": {
        "notice": "Used under agreement. All rights are reserved.",
        "terms": [
          [
            5,
            {
              "copied": true,
              "linked": true,
              "network": false,
              "build": false
            }
          ]
        ]
      },
      "Hallmark": {
        "notice": "Whatever is made with this tool must carry its badge.",
        "terms": [
          [
            1,
            {
              "copied": true,
              "linked": true,
              "network": false,
              "build": false
            }
          ],
          [
            6,
            {
              "copied": true,
              "linked": true,
              "network": false,
              "build": true
            }
          ]
        ]
      }
    },
    "clashes": [
      {
        "first": 4,
        "second": 5
      }
    ]
  }
}