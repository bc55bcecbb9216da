# Feeds made from other feeds

An HTTP service where curators of game add-ons build feeds from each other's feeds.
