# Live Sale Comment Orders

An HTTP service that turns the comment log of a live sale into orders.
