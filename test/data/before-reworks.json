{
 "ana": {
  "/standings/lace": {
   "standing": {
    "technique": "lace",
    "level": "tightened",
    "good_run": 0,
    "may_self_label": false,
    "batches_waiting": 0,
    "way_forward": {
     "next_level": "normal",
     "good_batches_needed": 3
    },
    "advice": "After 3 more good batches in a row, you return to normal inspection."
   },
   "evidence": [
    {
     "batch": "06648241994228438208fa42280ecc0b",
     "inspected_at": "2027-01-07T22:21:09.354Z",
     "verdict": "too_many_major_faults",
     "tally": {
      "sampled": 2,
      "major_faults": 1,
      "major_faults_allowed": 0,
      "all_faults": 1,
      "all_faults_allowed": 0
     },
     "standing_after": {
      "level": "tightened",
      "good_run": 0
     }
    },
    {
     "batch": "06648241993a58bf297751f98a377167",
     "inspected_at": "2027-01-07T22:21:09.352Z",
     "verdict": "too_many_major_faults",
     "tally": {
      "sampled": 2,
      "major_faults": 1,
      "major_faults_allowed": 0,
      "all_faults": 1,
      "all_faults_allowed": 0
     },
     "appeal": {
      "at": "2027-01-07T22:21:09.352Z",
      "reason": "Please look again"
     },
     "standing_after": {
      "level": "tightened",
      "good_run": 0
     }
    }
   ],
   "next": null
  },
  "/batches": {
   "batches": [
    {
     "id": "06648241994228438208fa42280ecc0b",
     "knitter": "m0664824198d7169740d5dbee04a36170",
     "technique": "lace",
     "garments": [
      "Q-1",
      "Q-2"
     ],
     "status": "failed",
     "may_label": [],
     "draw": {
      "at": "2027-01-07T22:21:09.353Z",
      "level": "tightened",
      "sample": [
       "Q-2",
       "Q-1"
      ],
      "pass_mark": {
       "major_faults_per_100": 0,
       "faults_per_100": 40
      }
     },
     "inspection": {
      "inspector": "m06648241991fba1035e84fbd6d2ebfe6",
      "at": "2027-01-07T22:21:09.354Z",
      "verdict": "too_many_major_faults",
      "tally": {
       "sampled": 2,
       "major_faults": 1,
       "major_faults_allowed": 0,
       "all_faults": 1,
       "all_faults_allowed": 0
      },
      "faults": [
       {
        "garment": "Q-1",
        "severity": "major",
        "note": ""
       }
      ]
     }
    },
    {
     "id": "06648241993a58bf297751f98a377167",
     "knitter": "m0664824198d7169740d5dbee04a36170",
     "technique": "lace",
     "garments": [
      "P-1",
      "P-2"
     ],
     "status": "failed",
     "may_label": [],
     "draw": {
      "at": "2027-01-07T22:21:09.351Z",
      "level": "normal",
      "sample": [
       "P-1",
       "P-2"
      ],
      "pass_mark": {
       "major_faults_per_100": 0,
       "faults_per_100": 40
      }
     },
     "inspection": {
      "inspector": "m06648241991fba1035e84fbd6d2ebfe6",
      "at": "2027-01-07T22:21:09.352Z",
      "verdict": "too_many_major_faults",
      "tally": {
       "sampled": 2,
       "major_faults": 1,
       "major_faults_allowed": 0,
       "all_faults": 1,
       "all_faults_allowed": 0
      },
      "faults": [
       {
        "garment": "P-1",
        "severity": "major",
        "note": ""
       }
      ],
      "appeal": {
       "at": "2027-01-07T22:21:09.352Z",
       "reason": "Please look again"
      }
     }
    }
   ],
   "next": null
  }
 },
 "bea": {
  "/standings/lace": {
   "standing": {
    "technique": "lace",
    "level": "normal",
    "good_run": 0,
    "may_self_label": false,
    "batches_waiting": 1,
    "way_forward": {
     "next_level": "self_labelling",
     "good_batches_needed": 5
    },
    "advice": "After 5 more good batches in a row, and once your waiting batches have passed, you may label your own work."
   },
   "evidence": [],
   "next": null
  },
  "/batches": {
   "batches": [
    {
     "id": "0664824199461018135ed52cadbd9914",
     "knitter": "m066482419900e2c9e5661ae53d5e704e",
     "technique": "lace",
     "garments": [
      "W-1"
     ],
     "status": "awaiting_inspection",
     "may_label": [],
     "draw": {
      "at": "2027-01-07T22:21:09.354Z",
      "level": "normal",
      "sample": [
       "W-1"
      ],
      "pass_mark": {
       "major_faults_per_100": 0,
       "faults_per_100": 40
      }
     },
     "inspection": null
    }
   ],
   "next": null
  }
 }
}
