# Shearing Run Rain Rescheduler

An HTTP service that plans a shearing gang's run across farms, pushes it back when it rains, and emails the farmers whose dates moved.
