question,kind,categories
submitter,unordered,individual; business; community group; government
support,ordered,strongly oppose; oppose; neutral; support; strongly support
topics,multiple,rent; bonds; eviction; notice periods; repairs; pets
confidential,unordered,yes; no
