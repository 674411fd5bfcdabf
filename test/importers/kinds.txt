record
tuple
date
list
refined
distinct
own equality
owner of memory
decimal
duration
