# streamcheck
Validates a document from its stream of events, without building the document.
