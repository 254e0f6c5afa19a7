{"reply":"digest","digest":"06648430177400ccbcb0467609991c9a","applicant":"ann","built":"2027-01-08T00:39:25.568Z","items":[{"posting":{"id":"p1","employer":"Acme","title":"V.I.P. Host","location":"Leeds","description":"","link":""},"searches":["s"]}]}
