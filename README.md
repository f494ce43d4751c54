# Last Lift Home

A ski resort broker that turns lift and slope closures into notices for the groups whose way home,
or time to leave, has changed.
