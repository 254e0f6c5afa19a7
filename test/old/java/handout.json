{"reply":"digest","digest":"066480252057a0eba92f8bcf915d834e","applicant":"ann","built":"2027-01-07T19:50:01.732Z","items":[{"posting":{"id":"p1","employer":"Bolt™","title":"Java™ Developer","location":"Leeds","description":"","link":""},"searches":["s"]}]}
