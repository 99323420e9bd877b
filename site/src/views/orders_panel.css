/* A list cuts its second lines short, and these end with the date that matters most. */
.orders small { white-space: normal }
