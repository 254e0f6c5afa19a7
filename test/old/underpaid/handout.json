{"reply":"digest","digest":"066481bf2e8e105a42032b001b8a2bf6","applicant":"ann","built":"2027-01-07T21:44:41.322Z","items":[{"posting":{"id":"p1","employer":"Acme","title":"Baker","location":"Leeds","pay":3200,"description":"","link":""},"searches":["s"]}]}
