# web asks db for a scan, and crashes before it's done.
nodes web db

work scan on db
  compute 200ms

at 0ms job web scan within 1s
at 60ms crash web
at 300ms restart web
