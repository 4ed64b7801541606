# Regional Traffic Evacuation

An HTTP service that tells edge sites how to split visitors among data centers.
