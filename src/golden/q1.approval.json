{
  "plan_sha256": "ea708144e39aa9dd1711bd98e747cae78ad04fda920d4d44f400d6f1f73ebbc8",
  "by": "Dana",
  "at": "2027-01-09T15:06:24.878210Z"
}
