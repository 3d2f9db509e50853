{
  "drafted": "2027-01-09T15:06:24.877094Z",
  "draft": {
    "moves": [
      {
        "to": "bob",
        "family": {
          "top": "acme",
          "companies": [
            {
              "id": "acme",
              "parent": "",
              "owner": "ann"
            },
            {
              "id": "acme-uk",
              "parent": "acme",
              "owner": "cy"
            }
          ],
          "open_deals": [
            {
              "id": "d1",
              "company": "acme",
              "owner": "ann"
            },
            {
              "id": "d2",
              "company": "acme-uk",
              "owner": "cy"
            }
          ]
        },
        "facts": [
          {
            "column": "region",
            "value": "West",
            "cell": "West|Northwest"
          },
          {
            "column": "employees",
            "value": "5200",
            "cell": "1000.."
          }
        ],
        "passed_over": [],
        "background": {
          "name": "Acme Group",
          "rule_line": 2,
          "load": 1,
          "capacity": 3
        }
      },
      {
        "to": "dee",
        "family": {
          "top": "bolt",
          "companies": [
            {
              "id": "bolt",
              "parent": "",
              "owner": "ann"
            }
          ],
          "open_deals": []
        },
        "facts": [
          {
            "column": "region",
            "value": "West",
            "cell": "West|Northwest"
          }
        ],
        "passed_over": [],
        "background": {
          "name": "Bolt Foods",
          "rule_line": 3,
          "load": 0,
          "capacity": 3
        }
      },
      {
        "to": "cy",
        "family": {
          "top": "core",
          "companies": [
            {
              "id": "core",
              "parent": "",
              "owner": "bob"
            }
          ],
          "open_deals": [
            {
              "id": "d4",
              "company": "core",
              "owner": "bob"
            }
          ]
        },
        "facts": [
          {
            "column": "region",
            "value": "East",
            "cell": "East"
          }
        ],
        "passed_over": [],
        "background": {
          "name": "Core Health",
          "rule_line": 4,
          "load": 0,
          "capacity": 3
        }
      }
    ],
    "left_out": []
  }
}
