# api1 is down for a second and a half. The first job fails over to api2, which adopts its query.
# The next ones skip api1, until web hears that it's back.
nodes web api1 api2 db1 db2
failover 150ms

work page $user on api1 api2
  compute 20ms
  call query $user
  wait
  compute 10ms

work query $user on db1 db2
  compute 400ms

at 0ms job web page ann within 1s
at 10ms job web page bob within 1s
at 110ms crash api1
at 600ms job web page cat within 1s
at 610ms job web page dan within 1s
at 1610ms restart api1
at 1700ms job web page eve within 1s
