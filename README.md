# Job Digest Outbox

A TCP server that matches new job postings to saved searches, and builds a daily digest for each
applicant.
