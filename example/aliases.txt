# The name to use, and then the names that mean the same
Technology | Tech | Computers

# These aren't subjects, so their contents move up a level
- | Subscriptions | Blogroll
