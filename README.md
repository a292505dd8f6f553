# Fonts That Cover a Language

An HTTP service on Postgres, which checks a foundry's fonts against languages and sample text.
