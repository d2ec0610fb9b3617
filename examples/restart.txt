# web crashes in the middle of a job. It's back within the grace period, and adopts the whole tree.
nodes web api db

work report $month on api
  compute 20ms
  call scan $month
  wait
  compute 30ms

work scan $month on db
  compute 600ms

at 0ms job web report june within 2s
at 310ms crash web
at 450ms restart web
