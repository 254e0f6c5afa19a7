{"reply":"digest","digest":"066480251ef810bcdb5577e4c204c9ae","applicant":"ann","built":"2027-01-07T19:50:01.642Z","items":[{"posting":{"id":"p4","employer":"McDonald´s","title":"Porter","location":"Leeds","description":"","link":""},"searches":["s"]},{"posting":{"id":"p3","employer":"McDonald´s","title":"Driver","location":"Leeds","description":"","link":""},"searches":["s"]},{"posting":{"id":"p2","employer":"McDonald´s","title":"Cook","location":"Leeds","description":"","link":""},"searches":["s"]},{"posting":{"id":"p1","employer":"McDonald´s","title":"Baker","location":"Leeds","description":"","link":""},"searches":["s"]}]}
