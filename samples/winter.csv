time,value
2025-11-01T04:00:00Z,6.2
2025-11-01T16:00:00Z,9.3
2025-11-02T04:00:00Z,7.1
2025-11-02T16:00:00Z,11.5
2025-11-03T04:00:00Z,10.5
2025-11-03T16:00:00Z,14.8
2025-11-04T04:00:00Z,11.0
2025-11-04T16:00:00Z,14.7
2025-11-05T04:00:00Z,9.4
2025-11-05T16:00:00Z,14.2
2025-11-06T04:00:00Z,6.8
2025-11-06T16:00:00Z,11.1
2025-11-07T04:00:00Z,3.3
2025-11-07T16:00:00Z,7.8
2025-11-08T04:00:00Z,2.9
2025-11-08T16:00:00Z,6.5
2025-11-09T04:00:00Z,3.1
2025-11-09T16:00:00Z,7.8
2025-11-10T04:00:00Z,1.1
2025-11-10T16:00:00Z,4.6
2025-11-11T04:00:00Z,-0.5
2025-11-11T16:00:00Z,4.4
2025-11-12T04:00:00Z,2.3
2025-11-12T16:00:00Z,8.5
2025-11-13T04:00:00Z,4.0
2025-11-13T16:00:00Z,8.8
2025-11-14T04:00:00Z,5.5
2025-11-14T16:00:00Z,9.2
2025-11-15T04:00:00Z,2.8
2025-11-15T16:00:00Z,7.0
2025-11-16T04:00:00Z,2.5
2025-11-16T16:00:00Z,8.0
2025-11-17T04:00:00Z,-1.6
2025-11-17T16:00:00Z,2.9
2025-11-18T04:00:00Z,-3.1
2025-11-18T16:00:00Z,-1.3
2025-11-19T04:00:00Z,-3.5
2025-11-19T16:00:00Z,2.2
2025-11-20T04:00:00Z,-5.2
2025-11-20T16:00:00Z,-1.9
2025-11-21T04:00:00Z,-4.6
2025-11-21T16:00:00Z,0.5
2025-11-22T04:00:00Z,-5.1
2025-11-22T16:00:00Z,-0.4
2025-11-23T04:00:00Z,-1.1
2025-11-23T16:00:00Z,5.7
2025-11-24T04:00:00Z,2.2
2025-11-24T16:00:00Z,7.1
2025-11-25T04:00:00Z,2.3
2025-11-25T16:00:00Z,5.8
2025-11-26T04:00:00Z,0.7
2025-11-26T16:00:00Z,5.1
2025-11-27T04:00:00Z,0.1
2025-11-27T16:00:00Z,6.2
2025-11-28T04:00:00Z,-5.3
2025-11-28T16:00:00Z,1.2
2025-11-29T04:00:00Z,-2.2
2025-11-29T16:00:00Z,1.9
2025-11-30T04:00:00Z,-1.7
2025-11-30T16:00:00Z,3.1
2025-12-01T04:00:00Z,-2.4
2025-12-01T16:00:00Z,3.4
2025-12-02T04:00:00Z,-1.0
2025-12-02T16:00:00Z,5.3
2025-12-03T04:00:00Z,1.0
2025-12-03T16:00:00Z,5.0
2025-12-04T04:00:00Z,1.2
2025-12-04T16:00:00Z,5.4
2025-12-05T04:00:00Z,-1.6
2025-12-05T16:00:00Z,3.8
2025-12-06T04:00:00Z,-2.7
2025-12-06T16:00:00Z,3.0
2025-12-07T04:00:00Z,-0.7
2025-12-07T16:00:00Z,3.9
2025-12-08T04:00:00Z,-1.4
2025-12-08T16:00:00Z,3.1
2025-12-09T04:00:00Z,-2.9
2025-12-10T04:00:00Z,-3.6
2025-12-10T16:00:00Z,0.8
2025-12-11T04:00:00Z,-3.7
2025-12-11T16:00:00Z,0.9
2025-12-12T04:00:00Z,-5.5
2025-12-12T16:00:00Z,-1.3
2025-12-13T04:00:00Z,-8.1
2025-12-13T16:00:00Z,-2.4
2025-12-14T04:00:00Z,-3.5
2025-12-14T16:00:00Z,1.1
2025-12-15T04:00:00Z,-3.2
2025-12-15T16:00:00Z,0.2
2025-12-16T04:00:00Z,-1.2
2025-12-16T16:00:00Z,4.0
2025-12-17T04:00:00Z,-1.1
2025-12-17T16:00:00Z,2.6
2025-12-18T04:00:00Z,-2.5
2025-12-18T16:00:00Z,2.5
2025-12-19T04:00:00Z,-2.0
2025-12-19T16:00:00Z,3.1
2025-12-20T04:00:00Z,0.4
2025-12-20T16:00:00Z,4.6
2025-12-21T04:00:00Z,-0.3
2025-12-21T16:00:00Z,4.0
2025-12-22T04:00:00Z,-2.5
2025-12-22T16:00:00Z,1.4
2025-12-23T04:00:00Z,-3.2
2025-12-23T16:00:00Z,1.0
2025-12-24T04:00:00Z,-4.7
2025-12-24T16:00:00Z,-0.1
2025-12-25T04:00:00Z,-5.3
2025-12-25T16:00:00Z,-0.5
2025-12-26T04:00:00Z,-7.7
2025-12-26T16:00:00Z,-3.1
2025-12-27T04:00:00Z,-6.2
2025-12-27T16:00:00Z,-0.8
2025-12-28T04:00:00Z,-5.8
2025-12-28T16:00:00Z,-1.4
2025-12-29T04:00:00Z,-5.1
2025-12-29T16:00:00Z,-0.6
2025-12-30T04:00:00Z,-2.8
2025-12-30T16:00:00Z,2.4
2025-12-31T04:00:00Z,-1.3
2025-12-31T16:00:00Z,4.7
2026-01-01T04:00:00Z,0.1
2026-01-01T16:00:00Z,2.0
2026-01-02T04:00:00Z,-5.3
2026-01-02T16:00:00Z,-1.1
2026-01-03T04:00:00Z,-5.6
2026-01-03T16:00:00Z,-2.3
2026-01-04T04:00:00Z,-6.5
2026-01-04T16:00:00Z,-1.7
2026-01-05T04:00:00Z,-3.2
2026-01-05T16:00:00Z,1.4
2026-01-06T04:00:00Z,-4.6
2026-01-06T16:00:00Z,0.2
2026-01-07T04:00:00Z,-3.6
2026-01-07T16:00:00Z,-0.5
2026-01-08T04:00:00Z,-0.6
2026-01-08T16:00:00Z,5.0
2026-01-09T04:00:00Z,-1.1
2026-01-09T16:00:00Z,2.4
2026-01-10T04:00:00Z,-0.9
2026-01-10T16:00:00Z,2.7
2026-01-11T04:00:00Z,-4.8
2026-01-11T16:00:00Z,1.5
2026-01-12T04:00:00Z,-5.0
2026-01-12T16:00:00Z,-0.3
2026-01-13T04:00:00Z,-1.1
2026-01-13T16:00:00Z,4.5
2026-01-14T04:00:00Z,-1.1
2026-01-14T16:00:00Z,1.9
2026-01-15T04:00:00Z,-1.9
2026-01-15T16:00:00Z,2.9
2026-01-16T04:00:00Z,0.3
2026-01-16T16:00:00Z,5.3
2026-01-20T04:00:00Z,2.1
2026-01-20T16:00:00Z,7.3
2026-01-21T04:00:00Z,2.2
2026-01-21T16:00:00Z,7.3
2026-01-22T04:00:00Z,0.3
2026-01-22T16:00:00Z,3.5
2026-01-23T04:00:00Z,-1.6
2026-01-23T16:00:00Z,3.1
2026-01-24T04:00:00Z,0.5
2026-01-24T16:00:00Z,4.2
2026-01-25T04:00:00Z,-2.2
2026-01-25T16:00:00Z,2.1
2026-01-26T04:00:00Z,-3.7
2026-01-26T16:00:00Z,0.2
2026-01-27T04:00:00Z,-5.4
2026-01-27T16:00:00Z,-2.0
2026-01-28T04:00:00Z,-6.2
2026-01-28T16:00:00Z,-3.0
2026-01-29T04:00:00Z,-6.0
2026-01-29T16:00:00Z,-0.4
2026-01-30T04:00:00Z,-5.7
2026-01-30T16:00:00Z,-2.3
2026-01-31T04:00:00Z,-5.0
2026-01-31T16:00:00Z,-0.8
2026-02-01T04:00:00Z,-7.7
2026-02-01T16:00:00Z,-3.3
2026-02-02T04:00:00Z,-6.5
2026-02-02T16:00:00Z,-3.6
2026-02-03T04:00:00Z,-5.4
2026-02-03T16:00:00Z,-0.9
2026-02-04T04:00:00Z,-3.1
2026-02-04T16:00:00Z,0.9
2026-02-05T04:00:00Z,-2.3
2026-02-05T16:00:00Z,2.9
2026-02-06T04:00:00Z,-3.3
2026-02-06T16:00:00Z,0.9
2026-02-07T04:00:00Z,-2.2
2026-02-07T16:00:00Z,2.2
2026-02-08T04:00:00Z,-2.4
2026-02-08T16:00:00Z,2.0
2026-02-09T04:00:00Z,-1.6
2026-02-09T16:00:00Z,4.2
2026-02-10T04:00:00Z,0.1
2026-02-10T16:00:00Z,4.5
2026-02-11T04:00:00Z,-3.6
2026-02-11T16:00:00Z,2.6
2026-02-12T04:00:00Z,-2.9
2026-02-12T16:00:00Z,1.3
2026-02-13T04:00:00Z,-2.9
2026-02-13T16:00:00Z,2.2
2026-02-14T04:00:00Z,-2.8
2026-02-14T16:00:00Z,0.2
2026-02-15T04:00:00Z,-0.4
2026-02-15T16:00:00Z,2.7
2026-02-16T04:00:00Z,-2.1
2026-02-16T16:00:00Z,2.7
2026-02-17T04:00:00Z,-0.9
2026-02-17T16:00:00Z,2.7
2026-02-18T04:00:00Z,-3.8
2026-02-18T16:00:00Z,1.5
2026-02-19T04:00:00Z,-3.4
2026-02-19T16:00:00Z,1.1
2026-02-20T04:00:00Z,-1.2
2026-02-20T16:00:00Z,2.5
2026-02-21T04:00:00Z,-1.7
2026-02-21T16:00:00Z,2.6
2026-02-22T04:00:00Z,-4.5
2026-02-22T16:00:00Z,-0.4
2026-02-23T04:00:00Z,-5.9
2026-02-23T16:00:00Z,-1.3
2026-02-24T04:00:00Z,-4.3
2026-02-24T16:00:00Z,-0.2
2026-02-25T04:00:00Z,-2.0
2026-02-25T16:00:00Z,1.8
2026-02-26T04:00:00Z,0.1
2026-02-26T16:00:00Z,4.8
2026-02-27T04:00:00Z,1.7
2026-02-27T16:00:00Z,5.2
2026-02-28T04:00:00Z,1.7
2026-02-28T16:00:00Z,5.2
2026-03-01T04:00:00Z,1.8
2026-03-01T16:00:00Z,4.3
2026-03-02T04:00:00Z,2.6
2026-03-02T16:00:00Z,7.1
2026-03-03T04:00:00Z,2.7
2026-03-03T16:00:00Z,6.4
2026-03-04T04:00:00Z,2.7
2026-03-04T16:00:00Z,7.4
2026-03-05T04:00:00Z,1.6
2026-03-05T16:00:00Z,6.2
2026-03-06T04:00:00Z,4.9
2026-03-06T16:00:00Z,10.2
2026-03-07T04:00:00Z,1.1
2026-03-07T16:00:00Z,5.6
2026-03-08T04:00:00Z,-2.2
2026-03-08T16:00:00Z,3.3
2026-03-09T04:00:00Z,0.3
2026-03-09T16:00:00Z,5.0
2026-03-10T04:00:00Z,-4.4
2026-03-10T16:00:00Z,0.5
2026-03-11T04:00:00Z,-1.2
2026-03-11T16:00:00Z,1.6
2026-03-12T04:00:00Z,-5.3
2026-03-12T16:00:00Z,-1.5
2026-03-13T04:00:00Z,-2.6
2026-03-13T16:00:00Z,1.7
2026-03-14T04:00:00Z,2.0
2026-03-14T16:00:00Z,4.6
2026-03-15T04:00:00Z,2.7
2026-03-15T16:00:00Z,5.6
2026-03-16T04:00:00Z,3.7
2026-03-16T16:00:00Z,7.9
2026-03-17T04:00:00Z,7.3
2026-03-17T16:00:00Z,10.9
2026-03-18T04:00:00Z,6.8
2026-03-18T16:00:00Z,11.5
2026-03-19T04:00:00Z,8.3
2026-03-19T16:00:00Z,12.1
2026-03-20T04:00:00Z,8.2
2026-03-20T16:00:00Z,13.1
2026-03-21T04:00:00Z,8.6
2026-03-21T16:00:00Z,12.9
2026-03-22T04:00:00Z,7.1
2026-03-22T16:00:00Z,12.5
2026-03-23T04:00:00Z,10.3
2026-03-23T16:00:00Z,14.1
2026-03-24T04:00:00Z,8.2
2026-03-24T16:00:00Z,11.8
2026-03-25T04:00:00Z,6.2
2026-03-25T16:00:00Z,11.4
2026-03-26T04:00:00Z,8.7
2026-03-26T16:00:00Z,12.9
2026-03-27T04:00:00Z,8.8
2026-03-27T16:00:00Z,13.1
2026-03-28T04:00:00Z,6.0
2026-03-28T16:00:00Z,10.6
2026-03-29T04:00:00Z,4.0
2026-03-29T16:00:00Z,8.2
2026-03-30T04:00:00Z,0.9
2026-03-30T16:00:00Z,5.5
2026-03-31T04:00:00Z,-0.2
2026-03-31T16:00:00Z,5.4
