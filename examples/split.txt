# A split hides web's crash from everyone else. No message reaches the calls of its job, and they stop
# all the same. The other job's scan is cut off too, but its parent takes it back after the split.
nodes web batch api db1 db2
latency 1ms to 6ms
loss 5%

work report $month on api
  call scan $month

work scan $month on db1 db2
  compute 900ms

at 0ms job web report june within 5s
at 150ms job batch scan may within 5s
at 100ms split web
at 120ms crash web
at 300ms split db1 db2
at 600ms heal
