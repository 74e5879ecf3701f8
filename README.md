# Which Species Can Be Saved

An HTTP service that pools ecologists' sealed survival estimates, and finds which set of conservation actions secures the most species at each budget.
