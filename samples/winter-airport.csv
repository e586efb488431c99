time,value
2025-12-09T04:00:00Z,-3.0
2025-12-09T16:00:00Z,0.6
2026-01-17T04:00:00Z,-1.9
2026-01-17T16:00:00Z,4.3
2026-01-18T04:00:00Z,-1.0
2026-01-18T16:00:00Z,3.3
2026-01-19T04:00:00Z,-1.5
2026-01-19T16:00:00Z,2.8
