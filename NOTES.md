# Notes

## Rules that must always hold
1. My route never uses a closed lift or slope, or a slope that's too hard for my group.
2. If we leave at the stated minute, we catch every lift, queues included, by the published times.
3. The stated minute is the latest that works, and we're only called cut off if no way home is left.
4. If we have no way home, I'm told at once, and so are the operators.
5. I only get a notice when my own group's route or deadline has changed.
6. Only an operator can close or open anything, and a confirmed closure isn't forgotten in a crash.
