# A page tries to log each visit, but doesn't need to. Once log is down, the second page waits 50ms
# for it and goes on, and has the same result as the first.
nodes web api db log

work page $user on api
  try visit $user within 50ms
  call query $user

work visit $user on log
  compute 10ms

work query $user on db
  compute 30ms

at 0ms job web page ann within 1s
at 200ms crash log
at 300ms job web page ann within 1s
