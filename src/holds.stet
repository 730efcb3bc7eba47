// The limits on the mail that suppliers can have sent in the brand's name.
