{"reply":"digest","digest":"06648123dc0ed850358d8f3e387f76b9","applicant":"ann","built":"2027-01-07T21:01:15.447Z","items":[{"posting":{"id":"p2","employer":"Sainsbury's","title":"Cook","location":"Leeds","description":"","link":""},"searches":["s"]},{"posting":{"id":"p1","employer":"Sainsbury's","title":"Baker","location":"Leeds","description":"","link":""},"searches":["s"]}]}
