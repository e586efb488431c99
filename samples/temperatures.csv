time,value
2026-10-23T00:00:00Z,5.5
2026-10-23T01:00:00Z,5.1
2026-10-23T02:00:00Z,4.9
2026-10-23T03:00:00Z,5.0
2026-10-23T04:00:00Z,5.4
2026-10-23T05:00:00Z,6.0
2026-10-23T06:00:00Z,6.8
2026-10-23T07:00:00Z,7.8
2026-10-23T08:00:00Z,8.8
2026-10-23T09:00:00Z,9.8
2026-10-23T10:00:00Z,10.7
2026-10-23T11:00:00Z,11.5
2026-10-23T12:00:00Z,12.1
2026-10-23T13:00:00Z,12.5
2026-10-23T14:00:00Z,12.6
2026-10-23T15:00:00Z,12.4
2026-10-23T16:00:00Z,12.0
2026-10-23T17:00:00Z,11.3
2026-10-23T18:00:00Z,10.5
2026-10-23T19:00:00Z,9.5
2026-10-23T20:00:00Z,8.4
2026-10-23T21:00:00Z,7.3
2026-10-23T22:00:00Z,6.3
2026-10-23T23:00:00Z,5.5
2026-10-24T00:00:00Z,4.8
2026-10-24T01:00:00Z,4.4
2026-10-24T02:00:00Z,4.2
2026-10-24T03:00:00Z,4.3
2026-10-24T04:00:00Z,4.7
2026-10-24T05:00:00Z,5.3
2026-10-24T06:00:00Z,6.1
2026-10-24T07:00:00Z,7.0
2026-10-24T08:00:00Z,8.0
2026-10-24T09:00:00Z,9.0
2026-10-24T10:00:00Z,10.0
2026-10-24T11:00:00Z,10.8
2026-10-24T12:00:00Z,11.4
2026-10-24T13:00:00Z,11.8
2026-10-24T14:00:00Z,11.9
2026-10-24T15:00:00Z,11.7
2026-10-24T16:00:00Z,11.3
2026-10-24T17:00:00Z,10.6
2026-10-24T18:00:00Z,9.7
2026-10-24T19:00:00Z,8.7
2026-10-24T20:00:00Z,7.7
2026-10-24T21:00:00Z,6.6
2026-10-24T22:00:00Z,5.6
2026-10-24T23:00:00Z,4.8
2026-10-25T00:00:00Z,4.1
2026-10-25T01:00:00Z,3.7
2026-10-25T02:00:00Z,3.5
2026-10-25T03:00:00Z,3.6
2026-10-25T04:00:00Z,4.0
2026-10-25T05:00:00Z,4.6
2026-10-25T06:00:00Z,5.4
2026-10-25T07:00:00Z,6.3
2026-10-25T08:00:00Z,7.3
2026-10-25T09:00:00Z,8.3
2026-10-25T10:00:00Z,9.3
2026-10-25T11:00:00Z,10.1
2026-10-25T12:00:00Z,10.7
2026-10-25T13:00:00Z,11.0
2026-10-25T14:00:00Z,11.1
2026-10-25T15:00:00Z,11.0
2026-10-25T16:00:00Z,10.5
2026-10-25T17:00:00Z,9.9
2026-10-25T18:00:00Z,9.0
2026-10-25T19:00:00Z,8.0
2026-10-25T20:00:00Z,7.0
2026-10-25T21:00:00Z,5.9
2026-10-25T22:00:00Z,4.9
2026-10-25T23:00:00Z,4.0
2026-10-26T00:00:00Z,3.4
2026-10-26T01:00:00Z,2.9
2026-10-26T02:00:00Z,2.8
2026-10-26T03:00:00Z,2.9
2026-10-26T04:00:00Z,3.3
2026-10-26T05:00:00Z,3.9
2026-10-26T06:00:00Z,4.7
2026-10-26T07:00:00Z,5.6
2026-10-26T08:00:00Z,6.6
2026-10-26T09:00:00Z,7.6
2026-10-26T10:00:00Z,8.5
2026-10-26T11:00:00Z,9.3
2026-10-26T12:00:00Z,9.9
2026-10-26T13:00:00Z,10.3
2026-10-26T14:00:00Z,10.4
2026-10-26T15:00:00Z,10.3
2026-10-26T16:00:00Z,9.8
2026-10-26T17:00:00Z,9.2
2026-10-26T18:00:00Z,8.3
2026-10-26T19:00:00Z,7.3
2026-10-26T20:00:00Z,6.2
2026-10-26T21:00:00Z,5.2
2026-10-26T22:00:00Z,4.2
2026-10-26T23:00:00Z,3.3
