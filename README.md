# Shop Badge Outlook

Folds orders, messages and ratings into a small shop's badge or probation standing, and shows when
old mistakes will drop out of the count.
