# Apricot Bag Weight Charts
An HTTP service that keeps control charts of packed bag weights, identifies the drifting filler head
and totals the fruit given away through overfilling.
