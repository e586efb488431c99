from,offset
2025-10-26T01:00:00Z,+01:00
2026-03-29T01:00:00Z,+02:00
2026-10-25T01:00:00Z,+01:00
2027-03-28T01:00:00Z,end
