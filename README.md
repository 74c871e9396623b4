# Bus Log Conformance Mailer

An HTTP service that checks uploaded bus logs against a team's frame schema, and mails the report.
