# reconcile
A Stet package that reconciles two lists through a series of ever looser keys. SPEC.md describes it.
