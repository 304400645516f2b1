# labeled
Arrays whose axes have names and whose positions have labels. They line themselves up by label before
any two are combined.
