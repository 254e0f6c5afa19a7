{"reply":"digest","digest":"06648123daf1b0870e76cc88e255c7c5","applicant":"ann","built":"2027-01-07T21:01:15.374Z","items":[{"posting":{"id":"p2","employer":"Sainsbury's","title":"Cook","location":"Leeds","description":"","link":""},"searches":["s"]},{"posting":{"id":"p1","employer":"Sainsbury's","title":"Baker","location":"Leeds","description":"","link":""},"searches":["s"]}]}
