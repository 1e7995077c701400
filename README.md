# Settlement survey round checks

An HTTP service that checks leveling field books, flags reference points that have moved, and keeps
each building site's settlement history.
