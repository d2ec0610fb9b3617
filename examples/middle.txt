# api crashes with two children running. Run again, it adopts the scan, but the quote's argument is a
# timestamp that no longer matches, so the old quote and its child are canceled.
nodes web api db rates

work invoice $customer on api
  compute 20ms
  call scan $customer within 900ms
  call quote $now

work scan $customer on db
  compute 700ms

work quote $time on rates
  compute 10ms
  call history $time

work history $time on db
  compute 800ms

at 0ms job web invoice acme within 3s
at 200ms crash api
at 240ms restart api
