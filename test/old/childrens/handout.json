{"reply":"digest","digest":"0664803c20b1980f52361a15d76b9c57","applicant":"bob","built":"2027-01-07T19:56:27.631Z","items":[{"posting":{"id":"p1","employer":"Acme","title":"Children's Nurse","location":"Leeds","description":"","link":""},"searches":["s"]}]}
