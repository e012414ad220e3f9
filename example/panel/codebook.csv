question,kind,categories
support,ordered,strongly oppose; oppose; neutral; support; strongly support
